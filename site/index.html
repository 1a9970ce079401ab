<!doctype html>
<html lang="en">
<head>
  <meta charset="utf-8">
  <meta name="viewport" content="width=device-width, initial-scale=1">
  <title>Climate Data Chunk Shaper</title>
  <meta name="description" content="Slice a cube of climate data into chunks, and see what each shape costs its readers.">
  %SCRIPTS%
  %STYLES%
</head>
<body></body>
</html>
