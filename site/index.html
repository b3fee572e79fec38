<!doctype html>
<html lang="en">
<head>
  <meta charset="utf-8">
  <meta name="viewport" content="width=device-width, initial-scale=1">
  <title>Glass Flamingos That Sip</title>
  <meta name="description" content="Wet the beaks of glass dipping birds, and watch evaporation keep the whole flock nodding.">
  <meta name="theme-color" content="#150f29">
  <link rel="icon" href="/icon.svg">
  %SCRIPTS%
  %STYLES%
</head>
<body></body>
</html>
