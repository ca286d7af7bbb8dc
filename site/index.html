<!doctype html>
<html lang="en">
<head>
  <meta charset="utf-8">
  <meta name="viewport" content="width=device-width, initial-scale=1">
  <title>Seven Bridges, Last Evening</title>
  <meta name="description" content="A farewell walk through a river town. Seven people wait on seven bridges, and you can’t cross them all.">
  <meta name="theme-color" content="#14132b">
  <link rel="icon" href="/icon.svg" type="image/svg+xml">
  %SCRIPTS%
  %STYLES%
</head>
<body></body>
</html>
