<!doctype html>
<html lang="en">
<head>
  <meta charset="utf-8">
  <meta name="viewport" content="width=device-width, initial-scale=1">
  <title>Hearts of Odd Creatures</title>
  <meta name="description" content="A puzzle. Squeeze the chambers of an imaginary heart until every organ is fed, and then watch it beat.">
  <link rel="icon" href="/icon.svg">
  %SCRIPTS%
  %STYLES%
</head>
<body></body>
</html>
