<!doctype html>
<html lang="en">
<head>
  <meta charset="utf-8">
  <meta name="viewport" content="width=device-width, initial-scale=1">
  <title>The Bath Duck's Voyage</title>
  <meta name="description" content="Rig a toy duck with sails and sea anchors on dissolving ties, and send it across an ocean.">
  <link rel="icon" href="/duck.svg">
  %SCRIPTS%
  %STYLES%
</head>
<body></body>
</html>
