<!doctype html>
<html lang="en">
<head>
  <meta charset="utf-8">
  <meta name="viewport" content="width=device-width, initial-scale=1">
  <title>A Starfish Grows Back</title>
  <meta name="description" content="A word game. Snip words off a starfish, and regrow both the stump and the loose piece.">
  <meta name="theme-color" content="#0c2f3a">
  <link rel="icon" href="/icon.svg">
  %SCRIPTS%
  %STYLES%
</head>
<body></body>
</html>
