<!doctype html>
<html lang="en">
<head>
  <meta charset="utf-8">
  <meta name="viewport" content="width=device-width, initial-scale=1">
  <title>The Song Crosses the Ocean</title>
  <meta name="description" content="A listening puzzle. Hear the versions of a whale song, and put them in the order it traveled.">
  <meta name="theme-color" content="#04111f">
  <link rel="icon" href="./icon.svg">
  %SCRIPTS%
  %STYLES%
</head>
<body></body>
</html>
