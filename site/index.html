<!doctype html>
<html lang="en">
<head>
  <meta charset="utf-8">
  <meta name="viewport" content="width=device-width, initial-scale=1">
  <title>Hot and Cold Forever</title>
  <meta name="description" content="Find a golden fish from distance clues, in a pond that is a hyperbolic plane.">
  <meta name="theme-color" content="#06141a">
  <link rel="icon" href="icon.svg">
  %SCRIPTS%
  %STYLES%
</head>
<body></body>
</html>
