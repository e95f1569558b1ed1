<!doctype html>
<html lang="en">
<head>
  <meta charset="utf-8">
  <meta name="viewport" content="width=device-width, initial-scale=1">
  <meta name="description" content="A word game. Pull a friend’s words out of a ribbon of shuffled party chatter.">
  <meta name="theme-color" content="#170f22">
  <link rel="icon" href="/icon.svg">
  <title>A Voice Across the Party</title>
  %SCRIPTS%
  %STYLES%
</head>
<body></body>
</html>
