<!doctype html>
<html lang="en">
<head>
  <meta charset="utf-8">
  <meta name="viewport" content="width=device-width, initial-scale=1">
  <title>Instructions for a Flea</title>
  <meta name="description" content="Give an inky flea a few ways to hop, and its random footprints draw a fern, a snowflake or a triangle.">
  %SCRIPTS%
  %STYLES%
</head>
<body></body>
</html>
