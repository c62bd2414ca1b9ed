<!doctype html>
<html lang="en">
<head>
  <meta charset="utf-8">
  <meta name="viewport" content="width=device-width, initial-scale=1">
  <title>Back to the Tent</title>
  <meta name="description" content="Memorize a campsite in one sweep of a flashlight, then walk home in the dark without tripping on any ropes.">
  <meta name="theme-color" content="#0b0e1c">
  <link rel="icon" href="/icon.svg">
  %SCRIPTS%
  %STYLES%
</head>
<body></body>
</html>
