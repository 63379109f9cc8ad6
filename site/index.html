<!doctype html>
<html lang="en" class="dark">
<head>
  <meta charset="utf-8">
  <meta name="viewport" content="width=device-width, initial-scale=1">
  <title>Knot or Plain Circle</title>
  <meta name="description" content="A game for two on a loop of cord. Choose over or under at each crossing, then pull it tight.">
  <meta name="theme-color" content="#0f2a37">
  <link rel="icon" href="/icon.svg" type="image/svg+xml">
  %SCRIPTS%
  %STYLES%
</head>
<body></body>
</html>
