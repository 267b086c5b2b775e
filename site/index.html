<!doctype html>
<html lang="en">
<head>
  <meta charset="utf-8">
  <meta name="viewport" content="width=device-width, initial-scale=1">
  <meta name="description" content="Filter a hundred thousand glowing sea creatures to find the best mouthful.">
  <meta name="theme-color" content="#030514">
  <link rel="icon" href="/icon.svg">
  <title>The Big Gulp Contest</title>
  %SCRIPTS%
  %STYLES%
</head>
<body></body>
</html>
