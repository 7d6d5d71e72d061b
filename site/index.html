<!doctype html>
<html lang="en">
<head>
  <meta charset="utf-8">
  <meta name="viewport" content="width=device-width, initial-scale=1">
  <meta name="description" content="A solar farm dashboard that finds dust in power readings, and shows which robot passes restored output.">
  <title>Dust and Cleaning Robots</title>
  %SCRIPTS%
  %STYLES%
</head>
<body></body>
</html>
