<!doctype html>
<html lang="en">
<head>
  <meta charset="utf-8">
  <meta name="viewport" content="width=device-width, initial-scale=1">
  <title>Hot and Cold Forever</title>
  %SCRIPTS%
  %STYLES%
</head>
<body></body>
</html>
