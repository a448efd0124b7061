<!doctype html>
<html lang="en">
<head>
  <meta charset="utf-8">
  <meta name="viewport" content="width=device-width, initial-scale=1">
  <meta name="description" content="A bluffing election for five mice, seven nights and one cat.">
  <meta name="theme-color" content="#15121f">
  <link rel="icon" href="/bell.svg">
  <title>Who Bells the Cat</title>
  %SCRIPTS%
  %STYLES%
</head>
<body></body>
</html>
