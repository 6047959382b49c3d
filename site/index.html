<!doctype html>
<html lang="en">
<head>
  <meta charset="utf-8">
  <meta name="viewport" content="width=device-width, initial-scale=1">
  <title>Two Homes Calendar</title>
  <meta name="description" content="See what a parenting agreement means for the actual year, and what a swap would change.">
  %SCRIPTS%
  %STYLES%
</head>
<body></body>
</html>
