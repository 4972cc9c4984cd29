<!doctype html>
<html lang="en">
<head>
  <meta charset="utf-8">
  <meta name="viewport" content="width=device-width, initial-scale=1">
  <title>Shelves Around the Trunk</title>
  <meta name="description" content="A logic puzzle: stretch shelf fungi around a tree trunk until each shelters the right number of others.">
  <meta name="theme-color" content="#0e1611">
  <link rel="icon" href="icon.svg">
  %SCRIPTS%
  %STYLES%
</head>
<body></body>
</html>
