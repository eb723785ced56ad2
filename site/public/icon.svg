<svg xmlns="http://www.w3.org/2000/svg" viewBox="-16 -16 32 32">
  <circle r="13" fill="#f0b04f" stroke="#dd8f33" stroke-width="5" stroke-dasharray="0.1 6.707" stroke-linecap="round"/>
  <path d="M0,0 Q6,-5 0,-9 Q-6,-5 0,0 Q5,6 9,0 Q5,-6 0,0 Q-6,5 0,9 Q6,5 0,0 Q-5,-6 -9,0 Q-5,6 0,0" fill="none" stroke="#a85a18" stroke-width="1.5"/>
</svg>
