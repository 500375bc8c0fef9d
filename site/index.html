<!doctype html>
<html lang="en">
<head>
  <meta charset="utf-8">
  <meta name="viewport" content="width=device-width, initial-scale=1">
  <title>Bowls Mended With Gold</title>
  <meta name="description" content="Strike and rub three mended bowls, and add gold until their wavering falls into rhythm.">
  %SCRIPTS%
  %STYLES%
</head>
<body></body>
</html>
