<!doctype html>
<html lang="en">
<head>
  <meta charset="utf-8">
  <meta name="viewport" content="width=device-width, initial-scale=1">
  <title>Eleven Families in a Boot</title>
  <meta name="description" content="Play matchmaker to the last mice of their kind, and keep something of all eleven founding families alive.">
  <link rel="icon" href="/icon.svg">
  %SCRIPTS%
  %STYLES%
</head>
<body></body>
</html>
