<!doctype html>
<html lang="en">
<head>
  <meta charset="utf-8">
  <meta name="viewport" content="width=device-width, initial-scale=1">
  <title>Scribbles That Crawl to Work</title>
  <meta name="description" content="Scribble a palm and some fingers, and watch your robot hand crawl to the workbench.">
  <link rel="icon" href="icon.svg">
  %SCRIPTS%
  %STYLES%
</head>
<body></body>
</html>
