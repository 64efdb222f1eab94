<!doctype html>
<html lang="en">
<head>
  <meta charset="utf-8">
  <meta name="viewport" content="width=device-width, initial-scale=1">
  <title>Signed, a Neighbor</title>
  <meta name="description" content="Leave anonymous stairwell notes about a kettle that sings at night, and let your neighbors guess who wrote them.">
  <link rel="icon" href="/icon.svg">
  %SCRIPTS%
  %STYLES%
</head>
<body></body>
</html>
