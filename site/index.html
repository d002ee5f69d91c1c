<!doctype html>
<html lang="en">
<head>
  <meta charset="utf-8">
  <meta name="viewport" content="width=device-width, initial-scale=1">
  <meta name="description" content="Date a streak of ash by counting the faint yearly bands in a made-up ice core.">
  <meta name="color-scheme" content="dark">
  <title>Count the Winters</title>
  %SCRIPTS%
  %STYLES%
</head>
<body></body>
</html>
