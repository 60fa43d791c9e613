q { display: block }
