<!doctype html>
<html lang="en">
<head>
  <meta charset="utf-8">
  <meta name="viewport" content="width=device-width, initial-scale=1">
  <title>Written by a Skater</title>
  <meta name="description" content="Draw a signature, and watch a skater cut it into the ice.">
  %SCRIPTS%
  %STYLES%
</head>
<body></body>
</html>
