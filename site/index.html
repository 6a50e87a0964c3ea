<!doctype html>
<html lang="en">
<head>
  <meta charset="utf-8">
  <meta name="viewport" content="width=device-width, initial-scale=1">
  <title>The Castle Mobile</title>
  <meta name="description" content="Hang a flying castle from nested arms, snip one sandbag, and watch the imbalance travel.">
  %SCRIPTS%
  %STYLES%
</head>
<body></body>
</html>
