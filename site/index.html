<!doctype html>
<html lang="en">
<head>
  <meta charset="utf-8">
  <meta name="viewport" content="width=device-width, initial-scale=1">
  <title>The Hiccuping Horse Race</title>
  <meta name="description" content="Race two steam horses at openly stated odds, and then see how much was judgment and how much was luck.">
  <link rel="icon" href="/icon.svg">
  %SCRIPTS%
  %STYLES%
</head>
<body></body>
</html>
