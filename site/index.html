<!doctype html>
<html lang="en">
<head>
  <meta charset="utf-8">
  <meta name="viewport" content="width=device-width, initial-scale=1">
  <title>Layers Between Two Boreholes</title>
  <meta name="description" content="Join the soil layers of two boreholes into a cross section, and read off the column at any point between them.">
  %SCRIPTS%
  %STYLES%
</head>
<body></body>
</html>
