<!doctype html>
<html lang="en">
<head>
  <meta charset="utf-8">
  <meta name="viewport" content="width=device-width, initial-scale=1">
  <title>Aquarium Quarantine Board</title>
  <meta name="description" content="Moves sea creatures toward release from quarantine, and restarts the right clocks when tanks turn out to have shared water or nets.">
  <link rel="icon" href="/icon.svg">
  %SCRIPTS%
  %STYLES%
</head>
<body></body>
</html>
