´ãè“7®†Å‚üõg¾)“ƒnœŒ· Æ€ÖâLNÓŸ“þf