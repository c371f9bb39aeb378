<!doctype html>
<html lang="en">
<head>
  <meta charset="utf-8">
  <meta name="viewport" content="width=device-width, initial-scale=1">
  <meta name="description" content="Pin ribbons and swap coats to build a majority, in a game where a tiny delegation can hold all the power.">
  <meta name="theme-color" content="#101c24">
  <link rel="icon" href="/icon.svg">
  <title>Deals in the Cloakroom</title>
  %SCRIPTS%
  %STYLES%
</head>
<body></body>
</html>
