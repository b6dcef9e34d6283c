<!doctype html>
<html lang="en">
<head>
  <meta charset="utf-8">
  <meta name="viewport" content="width=device-width, initial-scale=1">
  <title>Two Layers of Glass</title>
  <meta name="description" content="A logic puzzle. Color two overlapping sheets of stained glass from a few blended patches.">
  <meta name="theme-color" content="#101018">
  <link rel="icon" href="icon.svg">
  %SCRIPTS%
  %STYLES%
</head>
<body></body>
</html>
