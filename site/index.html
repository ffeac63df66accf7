<!doctype html>
<html lang="en">
<head>
  <meta charset="utf-8">
  <meta name="viewport" content="width=device-width, initial-scale=1">
  <meta name="description" content="A toy street of water whistles that steal each other's pressure.">
  <link rel="icon" href="/icon.svg">
  <title>Hydrant Street Organ</title>
  %SCRIPTS%
  %STYLES%
</head>
<body></body>
</html>
