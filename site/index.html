<!doctype html>
<html lang="en">
<head>
  <meta charset="utf-8">
  <meta name="viewport" content="width=device-width, initial-scale=1">
  <meta name="description" content="A quiet game about haircuts in orbit, and how much of a secret to repeat.">
  <title>The Space Station Barber</title>
  %SCRIPTS%
  %STYLES%
</head>
<body></body>
</html>
