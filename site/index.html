<!doctype html>
<html lang="en">
<head>
  <meta charset="utf-8">
  <meta name="viewport" content="width=device-width, initial-scale=1">
  <title>Drawn in River Scrap</title>
  <meta name="description" content="Sketch an animal in chalk, and watch a crane rebuild it from a river of junk.">
  %SCRIPTS%
  %STYLES%
</head>
<body></body>
</html>
