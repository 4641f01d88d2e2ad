<!doctype html>
<html lang="en">
<head>
  <meta charset="utf-8">
  <meta name="viewport" content="width=device-width, initial-scale=1">
  <meta name="description" content="Bend the edge of a billiard table until a whole fan of shots banks into one pocket.">
  <title>Draw the Cushion</title>
  %SCRIPTS%
  %STYLES%
</head>
<body></body>
</html>
