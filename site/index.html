<!doctype html>
<html lang="en">
<head>
  <meta charset="utf-8">
  <meta name="viewport" content="width=device-width, initial-scale=1">
  <title>One Donkey Power</title>
  <meta name="description" content="An idle workshop of gears, cams and flywheels, all driven by a single donkey.">
  %SCRIPTS%
  %STYLES%
</head>
<body></body>
</html>
