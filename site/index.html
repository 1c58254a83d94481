<!doctype html>
<html lang="en">
<head>
  <meta charset="utf-8">
  <meta name="viewport" content="width=device-width, initial-scale=1">
  <title>Shirt Style and Sewing Line</title>
  <meta name="description" content="See what a collar, a cuff or a second pocket does to the output of a sewing line.">
  %SCRIPTS%
  %STYLES%
</head>
<body></body>
</html>
