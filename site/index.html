<!doctype html>
<html lang="en">
<head>
  <meta charset="utf-8">
  <meta name="viewport" content="width=device-width, initial-scale=1">
  <title>Drumming With the Thunder</title>
  <meta name="description" content="Read a lightning bolt, and strike your snare as each fork's thunder reaches the porch.">
  <meta name="theme-color" content="#0b1122">
  <link rel="icon" href="icon.svg">
  %SCRIPTS%
  %STYLES%
</head>
<body></body>
</html>
