<!doctype html>
<html lang="en">
<head>
  <meta charset="utf-8">
  <meta name="viewport" content="width=device-width, initial-scale=1">
  <title>Run Walk Playlist Fitter</title>
  <meta name="description" content="Line up your running and walking intervals with song changes, and find when to turn for home.">
  %SCRIPTS%
  %STYLES%
</head>
<body></body>
</html>
