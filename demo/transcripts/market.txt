We started early, and the stalls were still shut. Then the street filled up.
Nobody stopped talking, and the stories stayed with me.
