,,
,,
