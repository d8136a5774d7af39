<!doctype html>
<html lang="en">
<head>
  <meta charset="utf-8">
  <meta name="viewport" content="width=device-width, initial-scale=1">
  <meta name="description" content="Drift over a moonlit countryside with only your height to control.">
  <meta name="theme-color" content="#0a1029">
  <link rel="icon" href="/balloon.svg">
  <title>Night Drift by Balloon</title>
  %SCRIPTS%
  %STYLES%
</head>
<body></body>
</html>
