<!doctype html>
<html lang="en">
<head>
  <meta charset="utf-8">
  <meta name="viewport" content="width=device-width, initial-scale=1">
  <meta name="description" content="Flick the segments of a telescope’s mirror, and watch one star shatter into eighteen and gather again.">
  <meta name="theme-color" content="#070a15">
  <link rel="icon" href="./icon.svg">
  <title>Eighteen Trembling Mirrors</title>
  %SCRIPTS%
  %STYLES%
</head>
<body></body>
</html>
