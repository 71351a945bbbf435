<!doctype html>
<html lang="en">
<head>
  <meta charset="utf-8">
  <meta name="viewport" content="width=device-width, initial-scale=1">
  <title>Sorry for the Typos</title>
  <meta name="description" content="A word puzzle. Apologize on a phone with dead keys, by making the typos that its autocorrect will fix.">
  <link rel="icon" href="icon.svg">
  %SCRIPTS%
  %STYLES%
</head>
<body></body>
</html>
