<!doctype html>
<html lang="en">
<head>
  <meta charset="utf-8">
  <meta name="viewport" content="width=device-width, initial-scale=1">
  <title>Play Back the Tune</title>
  <meta name="description" content="A melody ear trainer that tells a misheard leap from a forgotten phrase.">
  %SCRIPTS%
  %STYLES%
</head>
<body></body>
</html>
