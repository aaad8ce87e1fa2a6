<!doctype html>
<html lang="en">
<head>
  <meta charset="utf-8">
  <meta name="viewport" content="width=device-width, initial-scale=1">
  <title>Story Anthology Order</title>
  <meta name="description" content="Choose and order a workshop’s stories to fill whole signatures.">
  %SCRIPTS%
  %STYLES%
</head>
<body></body>
</html>
