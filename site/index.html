<!doctype html>
<html lang="en">
<head>
  <meta charset="utf-8">
  <meta name="viewport" content="width=device-width, initial-scale=1">
  <title>One Bell’s Wandering Line</title>
  <meta name="description" content="Draw the path of one bell through six. The page weaves the other five around it, and rings the result.">
  <link rel="icon" href="icon.svg">
  %SCRIPTS%
  %STYLES%
</head>
<body></body>
</html>
