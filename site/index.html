<!doctype html>
<html lang="en">
<head>
  <meta charset="utf-8">
  <meta name="viewport" content="width=device-width, initial-scale=1">
  <title>Prophecy Still Loading</title>
  <meta name="description" content="Trade on a crystal ball that downloads the future one yes or no at a time.">
  %SCRIPTS%
  %STYLES%
</head>
<body></body>
</html>
