<!doctype html>
<html lang="en-GB">
<head>
  <meta charset="utf-8">
  <meta name="viewport" content="width=device-width, initial-scale=1">
  <title>Class Quiz Answer Grid</title>
  <meta name="description" content="Type a pile of quizzes into a grid that sorts itself to show shared misunderstandings, doubtful questions and groups for reteaching.">
  <link rel="icon" href="icon.svg">
  %SCRIPTS%
  %STYLES%
</head>
<body></body>
</html>
