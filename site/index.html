<!doctype html>
<html lang="en">
<head>
  <meta charset="utf-8">
  <meta name="viewport" content="width=device-width, initial-scale=1">
  <meta name="description" content="Carve the cams of a wooden toy, so that two long-nosed sweethearts kiss without losing their hats.">
  <link rel="icon" href="/heart.svg">
  <title>Cams for a Kiss</title>
  %SCRIPTS%
  %STYLES%
</head>
<body></body>
</html>
