<!doctype html>
<html lang="en">
<head>
  <meta charset="utf-8">
  <meta name="viewport" content="width=device-width, initial-scale=1">
  <title>Carnival Backpiece Designer</title>
  <meta name="description" content="Design a feathered fan for a parade, check its load, and print its assembly card, dye order and shopping list.">
  <link rel="icon" href="/icon.svg">
  %SCRIPTS%
  %STYLES%
</head>
<body></body>
</html>
