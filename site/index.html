<!doctype html>
<html lang="en">
<head>
  <meta charset="utf-8">
  <meta name="viewport" content="width=device-width, initial-scale=1">
  <title>Blending Weather Forecasts</title>
  <meta name="description" content="Mix five forecast models, score the blend against what happened, and see why a poor model can still earn a share.">
  %SCRIPTS%
  %STYLES%
</head>
<body></body>
</html>
