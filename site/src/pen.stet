// The pen, which does from a keyboard whatever a pointer can in the studio.
