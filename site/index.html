<!doctype html>
<html lang="en">
<head>
  <meta charset="utf-8">
  <meta name="viewport" content="width=device-width, initial-scale=1">
  <title>Bottling Line Losses</title>
  <meta name="description" content="A running bottling line that charges every idle second at the filler to the machine that really caused it.">
  <link rel="icon" href="/bottle.svg">
  %SCRIPTS%
  %STYLES%
</head>
<body></body>
</html>
