<!doctype html>
<html lang="en" class="dark">
<head>
  <meta charset="utf-8">
  <meta name="viewport" content="width=device-width, initial-scale=1">
  <title>Buses to the Shadow</title>
  <meta name="description" content="Steer a fleet of eclipse tours toward gaps in the clouds.">
  %SCRIPTS%
  %STYLES%
</head>
<body></body>
</html>
