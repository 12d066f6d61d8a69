<!doctype html>
<html lang="en">
<head>
  <meta charset="utf-8">
  <meta name="viewport" content="width=device-width, initial-scale=1">
  <meta name="description" content="Grow an icy moon from tides, impacts and drift, and read its history in its cracks.">
  <title>The Cracked Ice Moon</title>
  %SCRIPTS%
  %STYLES%
</head>
<body></body>
</html>
