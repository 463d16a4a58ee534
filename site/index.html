<!doctype html>
<html lang="en">
<head>
  <meta charset="utf-8">
  <meta name="viewport" content="width=device-width, initial-scale=1">
  <title>Insulating an Old Wall</title>
  <meta name="description" content="Describe a farmhouse wall, and compare ways to insulate it by where moisture would collect.">
  %SCRIPTS%
  %STYLES%
</head>
<body></body>
</html>
