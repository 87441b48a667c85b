<!doctype html>
<html lang="en-KE">
<head>
  <meta charset="utf-8">
  <meta name="viewport" content="width=device-width, initial-scale=1">
  <title>Can I Get In</title>
  %SCRIPTS%
  %STYLES%
</head>
<body></body>
</html>
