<!doctype html>
<html lang="en">
<head>
  <meta charset="utf-8">
  <meta name="viewport" content="width=device-width, initial-scale=1">
  <title>Nearly Home: apartments when nothing matches</title>
  <meta name="description" content="An apartment search that answers an empty result with the smallest concessions that bring homes back.">
  %SCRIPTS%
  %STYLES%
</head>
<body></body>
</html>
