<!doctype html>
<html lang="en">
<head>
  <meta charset="utf-8">
  <meta name="viewport" content="width=device-width, initial-scale=1">
  <title>The Railway Market</title>
  <meta name="description" content="A word puzzle. Lay words across a railway, so that each still reads as a word when a train folds its middle away.">
  <meta name="theme-color" content="#17372f">
  <link rel="icon" href="/icon.svg">
  %SCRIPTS%
  %STYLES%
</head>
<body></body>
</html>
