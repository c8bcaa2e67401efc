<!doctype html>
<html lang="en">
<head>
  <meta charset="utf-8">
  <meta name="viewport" content="width=device-width, initial-scale=1">
  <title>Three Heads, One Dog</title>
  <meta name="description" content="Mind the underworld’s gate with three heads that all drag the same dog around.">
  <meta name="theme-color" content="#140c0a">
  <link rel="icon" href="/icon.svg">
  %SCRIPTS%
  %STYLES%
</head>
<body></body>
</html>
