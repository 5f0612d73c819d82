<!doctype html>
<html lang="en">
<head>
  <meta charset="utf-8">
  <meta name="viewport" content="width=device-width, initial-scale=1">
  <title>A Ladder of Compliments</title>
  <meta name="description" content="Flatter a crow by small believable steps, then live in a wood where she acts on all of it.">
  <link rel="icon" href="/cheese.svg">
  %SCRIPTS%
  %STYLES%
</head>
<body></body>
</html>
