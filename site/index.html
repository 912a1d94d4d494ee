<!doctype html>
<html lang="en">
<head>
  <meta charset="utf-8">
  <meta name="viewport" content="width=device-width, initial-scale=1">
  <title>A Sky Full of Halos</title>
  <meta name="description" content="Hunt a ray-traced sky for rainbows, sun dogs and rare arcs, and see the light path behind each one.">
  <link rel="icon" href="icon.svg">
  %SCRIPTS%
  %STYLES%
</head>
<body></body>
</html>
