<!doctype html>
<html lang="en">
<head>
  <meta charset="utf-8">
  <meta name="viewport" content="width=device-width, initial-scale=1">
  <title>Chairs After Closing</title>
  <meta name="description" content="Stretch a chair's four legs to meet an uneven floor, and see if it can keep a teacup level.">
  <meta name="theme-color" content="#11162a">
  <link rel="icon" href="/icon.svg">
  %SCRIPTS%
  %STYLES%
</head>
<body></body>
</html>
