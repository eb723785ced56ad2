<!doctype html>
<html lang="en">
<head>
  <meta charset="utf-8">
  <meta name="viewport" content="width=device-width, initial-scale=1">
  <meta name="description" content="Split a mooncake mold into as few sections as you can, and get the cake out unbroken.">
  <meta name="theme-color" content="#121433">
  <link rel="icon" href="icon.svg">
  <title>Out of the Mold</title>
  %SCRIPTS%
  %STYLES%
</head>
<body></body>
</html>
