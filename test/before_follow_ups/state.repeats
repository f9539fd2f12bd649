ю鮒]毆}恑鷍>朱C6泽解𴿛S孅�+J3